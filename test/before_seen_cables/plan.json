{"title":"Basement","owner":{"id":"m066483188f7f8824cc86f7ff05055b48","name":"ann"},"installers":[{"id":"m066483188f5e1d9e4f46c970544c079f","name":"bob"}],"revision":4,"devices":{"avr":{"model":"Mark II","inputs":{"phono":"rca","cd":"rca"},"outputs":{"fl":"spk","fr":"spk"},"sends":[],"accepts":[],"passes":["stereo"],"converts":[]},"deck":{"model":"","inputs":{},"outputs":{"out":"rca"},"sends":["stereo"],"accepts":[],"passes":[],"converts":[]},"player":{"model":"","inputs":{},"outputs":{"out":"rca"},"sends":["stereo"],"accepts":[],"passes":[],"converts":[]},"left":{"model":"","inputs":{"in":"spk"},"outputs":{},"sends":[],"accepts":["stereo"],"passes":[],"converts":[]},"right":{"model":"","inputs":{"in":"spk"},"outputs":{},"sends":[],"accepts":["stereo"],"passes":[],"converts":[]}},"cables":{"c1":{"from":{"device":"deck","port":"out"},"to":{"device":"avr","port":"phono"},"carries":["stereo"]},"c2":{"from":{"device":"player","port":"out"},"to":{"device":"avr","port":"cd"},"carries":["stereo"]},"c3":{"from":{"device":"avr","port":"fl"},"to":{"device":"left","port":"in"},"carries":["stereo"]},"c4":{"from":{"device":"avr","port":"fr"},"to":{"device":"right","port":"in"},"carries":["stereo"]}},"activities":{"records":{"signals":[{"from":"deck","to":"left","format":"stereo"},{"from":"deck","to":"right","format":"stereo"}]}},"alternatives":[{"id":2,"proposal":{"op":"add_device","name":"avr","device":{"model":"","inputs":{"CD":"rca","PHONO":"rca","AUX":"rca","OPT":"optical"},"outputs":{"R":"spk","L":"spk"},"sends":[],"accepts":[],"passes":["stereo"],"converts":[]}},"reason":{"kind":"displaced"},"revision":4}]}
