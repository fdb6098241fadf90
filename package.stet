stet 55 sha384:26ddffcae810c9e652173bd82c143449b901fbec22662ef3d37be99e9c436ea6b13803723d2f2c6d0cbd96cded67af8a

// A link may lead anywhere on its way back into the tree. `may edit $1 or .` would refuse a FOLDER
// that's a link in the current folder, so claims in src/main.stet keep changes inside FOLDER.
limits src/main.stet
  may read anything
  may edit anything
  only src/batches, src/clearing, src/config, src/gaps, src/holding, src/links, src/listings, src/old_paths, src/origins, src/places, src/recheck, src/restoring, src/survey, src/tidying, src/trust may use files
