
2791778219 8121 14 2 5479
