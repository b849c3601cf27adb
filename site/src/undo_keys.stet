// The keys for undo and redo.
