{"id": "rival", "base": 1, "edits": [{"op": "replace_device", "name": "avr", "device": {"inputs": {"phono": "rca", "cd": "rca"}, "outputs": {"fl": "spk", "fr": "spk"}, "passes": ["stereo"], "model": "Mark II"}}]}
