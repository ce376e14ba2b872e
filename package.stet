stet 55 sha384:26ddffcae810c9e652173bd82c143449b901fbec22662ef3d37be99e9c436ea6b13803723d2f2c6d0cbd96cded67af8a

// All that this program may access. If its code needs more, stet check says what to add.
limits src/main.stet
  may read args, config, /proc, /sys/fs/cgroup, /etc/localtime, /usr/share/zoneinfo
  // It runs only itself, renice and the program in --alert. A list can't say that, since `$--alert`
  // goes by spelling, and would deny ./page for `--alert page`. src/main.stet has a claim instead.
  may run anything
  only src/alerts, src/pauses, src/priorities may use programs
