stet 55 sha384:26ddffcae810c9e652173bd82c143449b901fbec22662ef3d37be99e9c436ea6b13803723d2f2c6d0cbd96cded67af8a

// All that the wrapper may access. The pay program has the rights of the user who runs it.
limits src/main.stet
  may read $--contract
  may edit ., $--release
  may run $1 *
  only src/runner may use programs
  only src/runner may use exec.any_program
