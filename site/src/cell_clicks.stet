// A click on one of the grid's cells.
