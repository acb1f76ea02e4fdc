{"revision":5,"accepted":[{"result":"applied","moved":{"c1":{"from":{"device":"deck","port":"out"},"to":{"device":"avr","port":"CD"},"carries":["stereo"]},"c2":{"from":{"device":"player","port":"out"},"to":{"device":"avr","port":"PHONO"},"carries":["stereo"]},"c3":{"from":{"device":"avr","port":"R"},"to":{"device":"left","port":"in"},"carries":["stereo"]},"c4":{"from":{"device":"avr","port":"L"},"to":{"device":"right","port":"in"},"carries":["stereo"]}},"unplugged":[],"displaced":3}],"edits":[],"breaks":[],"fixes":[],"traces":{"records":{"status":"working","inputs":{"avr":"CD","left":"in","right":"in"},"routes":[[{"cable":"c1","format":"stereo"},{"cable":"c3","format":"stereo"}],[{"cable":"c1","format":"stereo"},{"cable":"c4","format":"stereo"}]]}}}
