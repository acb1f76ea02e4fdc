{"revision":3,"accepted":[],"edits":[{"result":"held","alternative":1,"reason":{"kind":"changed_since_base"}}],"breaks":[],"fixes":[],"traces":{}}
