// Listings that several modules' tests share.
import ./scan { File, Listing }

pub fn listing_of(paths: [Str]) -> Listing {
  Listing { files: paths.map(path => File { path, size: 1000, modified: Moment.epoch() }) }
}
