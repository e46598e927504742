stet 55 sha384:26ddffcae810c9e652173bd82c143449b901fbec22662ef3d37be99e9c436ea6b13803723d2f2c6d0cbd96cded67af8a

// All that this program may access. If its code needs more, stet check says what to add.
limits src/main.stet
  may run nothing
  only src/main may use ports
  // The rankers can't call anything that knows about appeal or tastes.
  only src/study, src/simulation, src/measures, src/discovery may use src/worlds.stet
  only src/worlds, src/simulation, src/measures may use src/viewers.stet
  // A line only limits direct calls, so the modules that lead to those two need lines as well.
  only src/study may use src/simulation.stet
  only src/measures, src/luck, src/pins may use src/final_quarter.stet
  only src/measures, src/report may use src/luck.stet, src/discovery.stet
  only src/measures may use src/pins.stet
  only src/study, src/report may use src/measures.stet
  only src/main, src/advice, src/report may use src/study.stet
  only src/report may use src/advice.stet
  only src/main may use src/report.stet
  only src/main may use src/main.stet
