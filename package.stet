stet 55 sha384:26ddffcae810c9e652173bd82c143449b901fbec22662ef3d37be99e9c436ea6b13803723d2f2c6d0cbd96cded67af8a

// All that this program may access.
limits src/main.stet
  may listen on $BUS_DIR/socket, $HOME/.local/state/bus/socket, $XDG_STATE_HOME/bus/socket
  may read $BACKUP_SENT, /dev/stdout
  may edit $BUS_DIR, $HOME/.local/state/bus, $XDG_STATE_HOME/bus, /dev/shm
  nobody may use saved_state.Tx.skip_proof
  may connect to $BUS_DIR/socket, $HOME/.local/state/bus/socket, $XDG_STATE_HOME/bus/socket
  may run sh -c *
  only src/saving may use saved_state.Database.change
  only src/shell may use exec.any_program
