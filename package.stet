stet 55 sha384:26ddffcae810c9e652173bd82c143449b901fbec22662ef3d37be99e9c436ea6b13803723d2f2c6d0cbd96cded67af8a

// All that this program may access. If its code needs more, stet check says what to add.
// $1 is the study's folder. $2 is the settings file for init and add, and the evaluator for work.
// It reads only $2 and $3 outside the study, but those may be links in the study's folder, which a
// narrower limit wouldn't let it follow.
limits src/main.stet
  may edit $1
  may read anything
  may run $2 *
  only src/evaluators may use exec.any_program
  only src/digests may use system.any_path
