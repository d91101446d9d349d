// Finds a sensor that may not be in the beer at all.
