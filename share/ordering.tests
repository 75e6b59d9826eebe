const abc: List<Text> = ["a", "b", "c"]

expect changed(abc, :add("d")) == ["a", "b", "c", "d"]
expect changed(abc, :add("a")) == abc
expect changed(abc, :remove("b")) == ["a", "c"]
expect changed(abc, :remove("d")) == abc
expect changed(abc, :move("c", "a")) == ["c", "a", "b"]
expect changed(abc, :move("a", "c")) == ["b", "a", "c"]
expect changed(abc, :move("a", none)) == ["b", "c", "a"]
expect changed(abc, each(:move("d", "a"), :move("a", "d"), :move("a", "a"))) is none
