stet 55 sha384:26ddffcae810c9e652173bd82c143449b901fbec22662ef3d37be99e9c436ea6b13803723d2f2c6d0cbd96cded67af8a

// All that this program may access. If its code needs more, stet check says what to add.
limits src/main.stet
  may read args
  may edit args
  only src/storage may use files
  only src/main may use src/storage.stet

  // Nothing that shapes the plan can see the games that the report is measured on.
  only src/report may use src/games.held_out

  // Nor can it make a generator of its own, which might land on one of the report's streams.
  only src/games may use random.stream
  nobody may use random.new
  only src/planner may use src/games.Practice.new
  only src/main may use src/report.Report.new
