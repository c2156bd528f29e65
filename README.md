# unhang

A driver for an invented graphics accelerator. It tells slow jobs from hung ones, resets the guilty engine and replays other programs' work.
