// Decides when a sensor's error can't have grown while its readings were flat.
