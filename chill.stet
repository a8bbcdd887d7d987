// Accumulates winter chill for the blocks of an orchard, from their weather stations' hourly files.
