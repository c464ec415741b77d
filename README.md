# The Reconnection Stampede

`stampede` turns a chat service's connection log into recovery episodes.
