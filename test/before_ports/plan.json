{"title":"Basement","owner":{"id":"m0664810c634b82602a8810f2c8c05cec","name":"ann"},"installers":[],"revision":3,"devices":{"avr":{"model":"Mark II","inputs":{"phono":"rca","cd":"rca"},"outputs":{"fl":"spk","fr":"spk"},"sends":[],"accepts":[],"passes":["stereo"],"converts":[]},"deck":{"model":"","inputs":{},"outputs":{"out":"rca"},"sends":["stereo"],"accepts":[],"passes":[],"converts":[]},"player":{"model":"","inputs":{},"outputs":{"out":"rca"},"sends":["stereo"],"accepts":[],"passes":[],"converts":[]},"left":{"model":"","inputs":{"in":"spk"},"outputs":{},"sends":[],"accepts":["stereo"],"passes":[],"converts":[]},"right":{"model":"","inputs":{"in":"spk"},"outputs":{},"sends":[],"accepts":["stereo"],"passes":[],"converts":[]}},"cables":{"c1":{"from":{"device":"deck","port":"out"},"to":{"device":"avr","port":"phono"},"carries":["stereo"]},"c2":{"from":{"device":"player","port":"out"},"to":{"device":"avr","port":"cd"},"carries":["stereo"]},"c3":{"from":{"device":"avr","port":"fl"},"to":{"device":"left","port":"in"},"carries":["stereo"]},"c4":{"from":{"device":"avr","port":"fr"},"to":{"device":"right","port":"in"},"carries":["stereo"]}},"activities":{"records":{"signals":[{"from":"deck","to":"left","format":"stereo"},{"from":"deck","to":"right","format":"stereo"}]}},"alternatives":[{"id":1,"proposal":{"op":"replace_device","name":"avr","device":{"model":"","inputs":{"CD":"rca","PHONO":"rca","AUX":"rca","OPT":"optical"},"outputs":{"R":"spk","L":"spk"},"sends":[],"accepts":[],"passes":["stereo"],"converts":[]}},"reason":{"kind":"changed_since_base"},"revision":3}]}
