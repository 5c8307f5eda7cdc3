stet 55 sha384:26ddffcae810c9e652173bd82c143449b901fbec22662ef3d37be99e9c436ea6b13803723d2f2c6d0cbd96cded67af8a

// All that this program may access. If its code needs more, stet check says what to add.
limits src/main.stet
  // /proc's links lead to wherever a process has something open.
  may read anything
  // The journal and the staged link are beside the paths that the command line names.
  may edit anything
  may run /proc/self/exe watchdog *
  only src/watchdog may use ProcessControl
  only src/cutover may use src/switch.commit, src/site.Site.publish_copy, src/pause.Pause.freeze
  only src/workspace, src/rescue, src/microscope may use io.Folder.open_to_edit
  only src/main may use src/commands/microscope.stet
  only src/commands/microscope may use src/microscope.stet
  only src/holds may use Path.any_links
  only src/site, src/microscope may use system.any_path
