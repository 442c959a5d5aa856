stet 55 sha384:26ddffcae810c9e652173bd82c143449b901fbec22662ef3d37be99e9c436ea6b13803723d2f2c6d0cbd96cded67af8a

// A job's checkpoint may be anywhere, and the daemon has to see its date.
limits src/main.stet
  may read anything
  may edit $--dir, $MEMSCHED_DIR, /var/lib/memsched, $--checkpoint
  may listen on $--dir/socket, $MEMSCHED_DIR/socket, /var/lib/memsched/socket
  may connect to $--dir/socket, $MEMSCHED_DIR/socket, /var/lib/memsched/socket
  may run /proc/self/exe *, /usr/bin/env *
  only src/keeper may use exec.any_program
  only src/segments may use Path.any_links
  only src/checkpoints may use system.any_path
  only src/tracking may use ProcessControl.signal
