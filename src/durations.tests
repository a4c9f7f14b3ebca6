expect [5, 60, 135, 2880].map(minutes => duration(minutes))
  == ["5 min", "1 h", "2 h 15 min", "48 h"]
