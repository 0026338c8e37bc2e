stet 55 sha384:26ddffcae810c9e652173bd82c143449b901fbec22662ef3d37be99e9c436ea6b13803723d2f2c6d0cbd96cded67af8a

// All that the wrapper may access. The pay program has the rights of the user who runs it.
limits src/main.stet
  // To see which file the pay program is, since PATH or a link can lead anywhere.
  may read anything
  may edit ., $--release
  // `$1 *` would refuse a pay program that's kept in the working folder, as most are.
  may run anything
  only src/runner may use programs
  only src/runner may use exec.any_program, exec.which
