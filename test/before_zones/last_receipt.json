{"revision":2,"accepted":[],"edits":[{"result":"applied","moved":{"c1":{"from":{"device":"disc","port":"out"},"to":{"device":"amp","port":"a"},"carries":["vista"]},"c3":{"from":{"device":"amp","port":"out"},"to":{"device":"tv","port":"in"},"carries":["vista"]}},"unplugged":[]},{"result":"held","alternative":1,"reason":{"kind":"name_taken"}}],"breaks":[],"fixes":[],"traces":{"movie":{"status":"working","inputs":{"amp":"a","tv":"in"},"routes":[[{"cable":"c1","format":"vista"},{"cable":"c3","format":"vista"}]]},"both":{"status":"blocked","faults":[{"kind":"needs_two_inputs","device":"amp","inputs":["a","i2"]}]}}}
