stet 55 sha384:26ddffcae810c9e652173bd82c143449b901fbec22662ef3d37be99e9c436ea6b13803723d2f2c6d0cbd96cded67af8a

// All that this program may access. If its code needs more, stet check says what to add.
limits src/main.stet
  may listen on $--folder, $XDG_RUNTIME_DIR/statusline, $HOME/.local/state/statusline
  may connect to $--folder, $XDG_RUNTIME_DIR/statusline, $HOME/.local/state/statusline
  may edit $--folder, $XDG_RUNTIME_DIR/statusline, $HOME/.local/state/statusline
  may read $--config, $XDG_CONFIG_HOME/statusline/config.json, $HOME/.config/statusline/config.json
  may read /proc
  // A client asks for the name of its working directory, and reads nothing in it.
  may read .
  may run /bin/sh -c *
  only src/runner, src/earlier_runs may use programs
  only src/runner may use Exec, exec.any_program
