seconds;processors;size
60;1;1000
41;2;1000
33;4;1000
