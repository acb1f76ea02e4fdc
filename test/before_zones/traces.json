{"revision":2,"activities":{"movie":{"status":"working","inputs":{"amp":"a","tv":"in"},"routes":[[{"cable":"c1","format":"vista"},{"cable":"c3","format":"vista"}]]},"both":{"status":"blocked","faults":[{"kind":"needs_two_inputs","device":"amp","inputs":["a","i2"]}]}}}
