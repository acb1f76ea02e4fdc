{"title":"Den","owner":{"id":"m066480741a96a8aabbcf0a58e84aee17","name":"ann"},"installers":[],"revision":2,"devices":{"disc":{"model":"","inputs":{},"outputs":{"out":"hdmi"},"sends":["vista"],"accepts":[],"passes":[],"converts":[]},"box":{"model":"","inputs":{},"outputs":{"out":"hdmi"},"sends":["vista"],"accepts":[],"passes":[],"converts":[]},"amp":{"model":"","inputs":{"a":"hdmi","i2":"hdmi"},"outputs":{"out":"hdmi"},"sends":[],"accepts":[],"passes":["vista"],"converts":[]},"tv":{"model":"","inputs":{"in":"hdmi"},"outputs":{},"sends":[],"accepts":["vista"],"passes":[],"converts":[]}},"cables":{"c2":{"from":{"device":"box","port":"out"},"to":{"device":"amp","port":"i2"},"carries":["vista"]},"c1":{"from":{"device":"disc","port":"out"},"to":{"device":"amp","port":"a"},"carries":["vista"]},"c3":{"from":{"device":"amp","port":"out"},"to":{"device":"tv","port":"in"},"carries":["vista"]}},"activities":{"movie":{"signals":[{"from":"disc","to":"tv","format":"vista"}]},"both":{"signals":[{"from":"disc","to":"tv","format":"vista"},{"from":"box","to":"tv","format":"vista"}]}},"alternatives":[{"id":1,"proposal":{"op":"add_device","name":"tv","device":{"model":"","inputs":{},"outputs":{},"sends":[],"accepts":[],"passes":[],"converts":[]}},"reason":{"kind":"name_taken"},"revision":2}]}
