{"revision":4,"activities":{"records":{"status":"working","inputs":{"avr":"phono","left":"in","right":"in"},"routes":[[{"cable":"c1","format":"stereo"},{"cable":"c3","format":"stereo"}],[{"cable":"c1","format":"stereo"},{"cable":"c4","format":"stereo"}]]}}}
