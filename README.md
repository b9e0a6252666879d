# bursts
A package that finds when muscles switch on and off in electrical (EMG) recordings, and compares hindsight with what a live controller could know.
