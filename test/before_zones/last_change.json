{"id":"last","base":1,"edits":[{"op":"replace_device","name":"amp","device":{"inputs":{"a":"hdmi","i2":"hdmi"},"outputs":{"out":"hdmi"},"passes":["vista"]}},{"op":"add_device","name":"tv","device":{}}]}
