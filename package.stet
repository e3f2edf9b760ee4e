stet 55 sha384:26ddffcae810c9e652173bd82c143449b901fbec22662ef3d37be99e9c436ea6b13803723d2f2c6d0cbd96cded67af8a

// The meter only writes in the folder of translations. It may read anywhere, since a link in that
// folder can lead to the map. Translations aren't read through links that leave it.
limits src/main.stet
  may read anything
  may edit $2
  only src/main may use system.Path.any_links
