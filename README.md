# Finished or Just Stalled
A server that collects the readings of floating hydrometers, follows each beer's fermentation, and tells a finished batch from one that stopped too soon.
