expect "{Value.list([:text("a"), :integer(-1), :float(0.5), :boolean(true)])}"
  == "['a', -1, 0.5, true]"
