// A run of whole days, such as a reporting year or the month that a bill covers.
import json { Json }
import time

// Both ends are included.
pub data Period { from: time.Date, to: time.Date } where from <= to, "can't end before it begins"
pub Period is Json
