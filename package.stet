stet 55 sha384:26ddffcae810c9e652173bd82c143449b901fbec22662ef3d37be99e9c436ea6b13803723d2f2c6d0cbd96cded67af8a

// All that this program may access. If its code needs more, stet check says what to add.
limits src/main.stet
  // The folder of cases may hold links to anywhere, and the teacher chooses the solution.
  may read anything
  may run anything
  only src/solution, src/session may use exec.any_program
  // A time limit that read the clock itself would run on while the tool is suspended.
  only src/timer may use Clock
  // The tool never limits itself. It only suspends itself, at Ctrl-Z.
  nobody may use ProcessControl except ProcessControl.signal
  only src/session may use ProcessControl.signal
