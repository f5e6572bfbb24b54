// The progress that the browser keeps, and that every tab shares.
import storage
import ./progress { Progress }

pub live progress = storage.slot("progress", Progress())
