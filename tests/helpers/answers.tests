// Short ways for tests to see what `discover` answers.

import references { Collection, Link, Options }

pub fn all_links(collections: [Collection], options: Options = Options {}) -> List<Link> {
  references.discover(collections, options).flat_map(each => each.links + each.runners_up)
}

pub fn shown(collections: [Collection], options: Options = Options {}) -> List<Text> {
  all_links(collections, options).map(link => "{link}")
}

pub fn refusal(collections: [Collection]) -> Text? {
  _ = references.discover(collections) catch problem { return "{problem}" }
  none
}
