// What the volume keeps about each file, whatever its names.

pub data Record { size: Size = 0 }
