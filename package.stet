stet 55 sha384:26ddffcae810c9e652173bd82c143449b901fbec22662ef3d37be99e9c436ea6b13803723d2f2c6d0cbd96cded67af8a

// All that this program may access. If its code needs more, stet check says what to add.
limits src/main.stet
  // The dot-lock is beside the archive's real file, which may be in any folder, and no narrower
  // line can name it. So it's the claims of these modules that say which files are changed.
  may edit anything
  only src/locks may use system.any_path
  only src/archive, src/copying, src/locks may use files except files.read
  only src/archive, src/copying, src/locks, src/rules, src/source may use files.read
