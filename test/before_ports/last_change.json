{"id":"last","base":1,"edits":[{"op":"replace_device","name":"avr","device":{"inputs":{"CD":"rca","PHONO":"rca","AUX":"rca","OPT":"optical"},"outputs":{"R":"spk","L":"spk"},"passes":["stereo"]}}]}
