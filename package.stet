stet 55 sha384:26ddffcae810c9e652173bd82c143449b901fbec22662ef3d37be99e9c436ea6b13803723d2f2c6d0cbd96cded67af8a

folder src/wire restricted
folder src/hub restricted
folder src/runner trusted

// All that this program may access. If its code needs more, stet check says what to add.
limits src/main.stet
  // A link among the tests may lead anywhere, and the bench has to see what it leads to.
  may read anything
  may edit $--transcripts, transcripts
  may run anything
  only src/runner/suite may use exec.any_program, Path.any_links
