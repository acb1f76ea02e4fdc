{"changes":[{"revision":1,"by":{"id":"m0664810c634b82602a8810f2c8c05cec","name":"ann"},"at":"2027-01-07T20:54:41.665Z","change":{"id":"first","base":0,"discard":[],"accept":[],"edits":[{"op":"add_device","name":"avr","device":{"model":"","inputs":{"phono":"rca","cd":"rca"},"outputs":{"fl":"spk","fr":"spk"},"sends":[],"accepts":[],"passes":["stereo"],"converts":[]}},{"op":"add_device","name":"deck","device":{"model":"","inputs":{},"outputs":{"out":"rca"},"sends":["stereo"],"accepts":[],"passes":[],"converts":[]}},{"op":"add_device","name":"player","device":{"model":"","inputs":{},"outputs":{"out":"rca"},"sends":["stereo"],"accepts":[],"passes":[],"converts":[]}},{"op":"add_device","name":"left","device":{"model":"","inputs":{"in":"spk"},"outputs":{},"sends":[],"accepts":["stereo"],"passes":[],"converts":[]}},{"op":"add_device","name":"right","device":{"model":"","inputs":{"in":"spk"},"outputs":{},"sends":[],"accepts":["stereo"],"passes":[],"converts":[]}},{"op":"connect","name":"c1","cable":{"from":{"device":"deck","port":"out"},"to":{"device":"avr","port":"phono"},"carries":["stereo"]}},{"op":"connect","name":"c2","cable":{"from":{"device":"player","port":"out"},"to":{"device":"avr","port":"cd"},"carries":["stereo"]}},{"op":"connect","name":"c3","cable":{"from":{"device":"avr","port":"fl"},"to":{"device":"left","port":"in"},"carries":["stereo"]}},{"op":"connect","name":"c4","cable":{"from":{"device":"avr","port":"fr"},"to":{"device":"right","port":"in"},"carries":["stereo"]}},{"op":"save_activity","name":"records","activity":{"signals":[{"from":"deck","to":"left","format":"stereo"},{"from":"deck","to":"right","format":"stereo"}]}}]},"receipt":{"revision":1,"accepted":[],"edits":[{"result":"applied","moved":{},"unplugged":[]},{"result":"applied","moved":{},"unplugged":[]},{"result":"applied","moved":{},"unplugged":[]},{"result":"applied","moved":{},"unplugged":[]},{"result":"applied","moved":{},"unplugged":[]},{"result":"applied","moved":{},"unplugged":[]},{"result":"applied","moved":{},"unplugged":[]},{"result":"applied","moved":{},"unplugged":[]},{"result":"applied","moved":{},"unplugged":[]},{"result":"applied","moved":{},"unplugged":[]}],"breaks":[],"fixes":[],"traces":{"records":{"status":"working","inputs":{"avr":"phono","left":"in","right":"in"},"routes":[[{"cable":"c1","format":"stereo"},{"cable":"c3","format":"stereo"}],[{"cable":"c1","format":"stereo"},{"cable":"c4","format":"stereo"}]]}}}},{"revision":2,"by":{"id":"m0664810c634b82602a8810f2c8c05cec","name":"ann"},"at":"2027-01-07T20:54:41.665Z","change":{"id":"model","base":1,"discard":[],"accept":[],"edits":[{"op":"replace_device","name":"avr","device":{"model":"Mark II","inputs":{"phono":"rca","cd":"rca"},"outputs":{"fl":"spk","fr":"spk"},"sends":[],"accepts":[],"passes":["stereo"],"converts":[]}}]},"receipt":{"revision":2,"accepted":[],"edits":[{"result":"applied","moved":{},"unplugged":[]}],"breaks":[],"fixes":[],"traces":{}}},{"revision":3,"by":{"id":"m0664810c634b82602a8810f2c8c05cec","name":"ann"},"at":"2027-01-07T20:54:41.666Z","change":{"id":"last","base":1,"discard":[],"accept":[],"edits":[{"op":"replace_device","name":"avr","device":{"model":"","inputs":{"CD":"rca","PHONO":"rca","AUX":"rca","OPT":"optical"},"outputs":{"R":"spk","L":"spk"},"sends":[],"accepts":[],"passes":["stereo"],"converts":[]}}]},"receipt":{"revision":3,"accepted":[],"edits":[{"result":"held","alternative":1,"reason":{"kind":"changed_since_base"}}],"breaks":[],"fixes":[],"traces":{}}}],"has_more":false}
