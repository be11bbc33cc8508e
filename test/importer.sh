#!/bin/sh
# Runs and proves a program that imports the package. An importer proves again, for its own type of
# value, each `proved require` that it reaches and each claim that it relies on. That can fail even
# though the package's own proofs pass.
set -eu

package=$PWD
work=$(mktemp -d)
trap 'rm -rf "$work"' EXIT

stet new "$work/user" tool empty
cd "$work/user"
stet add "$package" local/gaps
rm -f src/main.tests
cat > src/main.stet <<'END'
import local/gaps { Table, only }

pub fn block_count(texts: Table<Text>, combination: List<Text>) -> Int {
  claim if succeeds and texts.is_missing(combination) { result > 0 }

  blocks = texts.gaps()
  prove blocks.count(block => block.holds(combination)) == Int(texts.is_missing(combination))
  blocks.size
}

fn main() {
  var texts = Table<Text>.new(["message", "language"])
  texts.add_keys("message", ["hello", "logo"])
  texts.add_keys("language", ["en", "fr"])
  texts.exempt("a picture", only("message", ["logo"]))
  texts.put(["hello", "en"], "Hello")
  Console.print("{texts.counts_by("language")["fr"]} of {texts.counts().total()}")
  Console.print("{block_count(texts, ["hello", "fr"])} block")
  Console.print("{texts.overview(0)}")
}
END

printf '0 filled, 1 missing, 1 exempt of 4\n1 block\n1 not shown (message: 1 key; language: 1 key)\n' > "$work/expected"
stet run src/main.stet > "$work/printed"
diff "$work/expected" "$work/printed"
stet prove --thorough
