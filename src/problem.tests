expect Problem.no_such_point(-3).text() == "a link names point -3, which doesn't exist"
expect Problem.box_changed.text() == "the box isn't the one that the track began in"
expect Problem.radii_mismatch.text() == "there isn't one radius for each point"
expect Problem.negative_reach.text() == "a cutoff or a radius is negative"
expect Problem.too_many.text() == "there are more links than the limit"
expect Problem.bad_cell.text() == "no cell has these lengths and angles"
