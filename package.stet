stet 55 sha384:26ddffcae810c9e652173bd82c143449b901fbec22662ef3d37be99e9c436ea6b13803723d2f2c6d0cbd96cded67af8a

// All that this program may access. If its code needs more, stet check says what to add.
limits src/main.stet
  may listen on ($HOST or 127.0.0.1):($PORT or 8080)
  may connect to $DATABASE_URL

  // One file says which rows a statement can reach. Plain SQL can reach any.
  only src/access may use server/tables
  only src/grading may use src/access.buildings_to_judge
  only src/pictures may use src/access.buildings_to_reopen, src/access.set_aside
  nobody may use db.unchecked

  // A write passes its gates as it's given leave, so no handler can take them out of order.
  only src/access may use src/gates.stet

  // The only text from a caller that an error may repeat is a building's code.
  only src/registration may use error.any_text
