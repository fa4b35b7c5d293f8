expect Problem.no_such_point(-3).text() == "a link names point -3, which doesn't exist"
