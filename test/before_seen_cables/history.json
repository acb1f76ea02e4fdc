{"changes":[{"revision":1,"by":{"id":"m066483188f7f8824cc86f7ff05055b48","name":"ann"},"at":"2027-01-07T23:21:15.822Z","change":{"id":"first","base":0,"discard":[],"accept":[],"edits":[{"op":"add_device","name":"avr","device":{"model":"","inputs":{"phono":"rca","cd":"rca"},"outputs":{"fl":"spk","fr":"spk"},"sends":[],"accepts":[],"passes":["stereo"],"converts":[]}},{"op":"add_device","name":"deck","device":{"model":"","inputs":{},"outputs":{"out":"rca"},"sends":["stereo"],"accepts":[],"passes":[],"converts":[]}},{"op":"add_device","name":"player","device":{"model":"","inputs":{},"outputs":{"out":"rca"},"sends":["stereo"],"accepts":[],"passes":[],"converts":[]}},{"op":"add_device","name":"left","device":{"model":"","inputs":{"in":"spk"},"outputs":{},"sends":[],"accepts":["stereo"],"passes":[],"converts":[]}},{"op":"add_device","name":"right","device":{"model":"","inputs":{"in":"spk"},"outputs":{},"sends":[],"accepts":["stereo"],"passes":[],"converts":[]}},{"op":"connect","name":"c1","cable":{"from":{"device":"deck","port":"out"},"to":{"device":"avr","port":"phono"},"carries":["stereo"]}},{"op":"connect","name":"c2","cable":{"from":{"device":"player","port":"out"},"to":{"device":"avr","port":"cd"},"carries":["stereo"]}},{"op":"connect","name":"c3","cable":{"from":{"device":"avr","port":"fl"},"to":{"device":"left","port":"in"},"carries":["stereo"]}},{"op":"connect","name":"c4","cable":{"from":{"device":"avr","port":"fr"},"to":{"device":"right","port":"in"},"carries":["stereo"]}},{"op":"save_activity","name":"records","activity":{"signals":[{"from":"deck","to":"left","format":"stereo"},{"from":"deck","to":"right","format":"stereo"}]}}]},"receipt":{"revision":1,"accepted":[],"edits":[{"result":"applied","moved":{},"unplugged":[]},{"result":"applied","moved":{},"unplugged":[]},{"result":"applied","moved":{},"unplugged":[]},{"result":"applied","moved":{},"unplugged":[]},{"result":"applied","moved":{},"unplugged":[]},{"result":"applied","moved":{},"unplugged":[]},{"result":"applied","moved":{},"unplugged":[]},{"result":"applied","moved":{},"unplugged":[]},{"result":"applied","moved":{},"unplugged":[]},{"result":"applied","moved":{},"unplugged":[]}],"breaks":[],"fixes":[],"traces":{"records":{"status":"working","inputs":{"avr":"phono","left":"in","right":"in"},"routes":[[{"cable":"c1","format":"stereo"},{"cable":"c3","format":"stereo"}],[{"cable":"c1","format":"stereo"},{"cable":"c4","format":"stereo"}]]}}}},{"revision":2,"by":{"id":"m066483188f7f8824cc86f7ff05055b48","name":"ann"},"at":"2027-01-07T23:21:15.823Z","change":{"id":"new","base":1,"discard":[],"accept":[],"edits":[{"op":"replace_device","name":"avr","device":{"model":"","inputs":{"CD":"rca","PHONO":"rca","AUX":"rca","OPT":"optical"},"outputs":{"R":"spk","L":"spk"},"sends":[],"accepts":[],"passes":["stereo"],"converts":[]},"ports":{"inputs":{"phono":"PHONO","cd":"CD"},"outputs":{"fl":"L","fr":"R"}}}]},"receipt":{"revision":2,"accepted":[],"edits":[{"result":"applied","moved":{"c1":{"from":{"device":"deck","port":"out"},"to":{"device":"avr","port":"PHONO"},"carries":["stereo"]},"c2":{"from":{"device":"player","port":"out"},"to":{"device":"avr","port":"CD"},"carries":["stereo"]},"c3":{"from":{"device":"avr","port":"L"},"to":{"device":"left","port":"in"},"carries":["stereo"]},"c4":{"from":{"device":"avr","port":"R"},"to":{"device":"right","port":"in"},"carries":["stereo"]}},"unplugged":[]}],"breaks":[],"fixes":[],"traces":{"records":{"status":"working","inputs":{"avr":"PHONO","left":"in","right":"in"},"routes":[[{"cable":"c1","format":"stereo"},{"cable":"c3","format":"stereo"}],[{"cable":"c1","format":"stereo"},{"cable":"c4","format":"stereo"}]]}}}},{"revision":3,"by":{"id":"m066483188f5e1d9e4f46c970544c079f","name":"bob"},"at":"2027-01-07T23:21:15.824Z","change":{"id":"rival","base":1,"discard":[],"accept":[],"edits":[{"op":"replace_device","name":"avr","device":{"model":"Mark II","inputs":{"phono":"rca","cd":"rca"},"outputs":{"fl":"spk","fr":"spk"},"sends":[],"accepts":[],"passes":["stereo"],"converts":[]}}]},"receipt":{"revision":3,"accepted":[],"edits":[{"result":"held","alternative":1,"reason":{"kind":"changed_since_base"}}],"breaks":[],"fixes":[],"traces":{}}},{"revision":4,"by":{"id":"m066483188f7f8824cc86f7ff05055b48","name":"ann"},"at":"2027-01-07T23:21:15.825Z","change":{"id":"choose","base":3,"discard":[],"accept":[1],"edits":[]},"receipt":{"revision":4,"accepted":[{"result":"applied","moved":{"c1":{"from":{"device":"deck","port":"out"},"to":{"device":"avr","port":"phono"},"carries":["stereo"]},"c2":{"from":{"device":"player","port":"out"},"to":{"device":"avr","port":"cd"},"carries":["stereo"]},"c3":{"from":{"device":"avr","port":"fl"},"to":{"device":"left","port":"in"},"carries":["stereo"]},"c4":{"from":{"device":"avr","port":"fr"},"to":{"device":"right","port":"in"},"carries":["stereo"]}},"unplugged":[],"displaced":2}],"edits":[],"breaks":[],"fixes":[],"traces":{"records":{"status":"working","inputs":{"avr":"phono","left":"in","right":"in"},"routes":[[{"cable":"c1","format":"stereo"},{"cable":"c3","format":"stereo"}],[{"cable":"c1","format":"stereo"},{"cable":"c4","format":"stereo"}]]}}}}],"has_more":false}
