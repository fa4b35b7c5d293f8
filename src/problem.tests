expect Problem.no_such_point(-3).text() == "a link names point -3, which doesn't exist"
expect Problem.box_changed.text() == "the box isn't the one that the track began in"
