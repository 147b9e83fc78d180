import ./helpers { Few, few }

fn parse(entries: Str) -> Collection { Collection.parse("\{\"packages\": [{entries}]}") }

fn Collection.names(self) -> Text { @packages.map(package => package.name).join(" ") }

test "each package comes just after the dependencies that it's the first to use" {
  collection = parse(
    `{"name": "zlib"}, {"name": "png", "dependencies": ["zlib"]}, {"name": "toml"},`
      + `{"name": "linter", "dependencies": ["toml"]}, {"name": "viewer", "dependencies": ["png"]}`
  )
  expect collection.names() == "toml linter zlib png viewer"
  expect collection.packages.map(package => package.dependencies) == [[], [0], [], [2], [3]]
  expect collection.dependents == [[1], [], [3], [4], []]
}

test "a dependency that's named twice counts once" {
  collection =
    parse(`{"name": "app", "dependencies": ["lib", "lib"], "room": "2K"}, {"name": "lib"}`)
  expect collection.packages[1]
    == Package { name: "app", dependencies: [0], room: Space { bytes: 2048 } }
  expect collection.dependents == [[1], []]
}

expect parse("").packages.is_empty()
expect parse(`{"name": "@types_node-1.2+b"}, {"name": "größe"}`).packages.size == 2
expect parse(`{"name": "a"}, {"name": "a"}`) fails Problem.listed_twice("a")
expect parse(`{"name": "a", "dependencies": ["b"]}`) fails Problem.unknown_dependency("a", "b")
expect parse(`{"name": "a", "dependencies": ["a"]}`) fails Problem.cycle(["a", "a"])
expect parse(`{"name": "a", "room": "0"}`) fails json.Error { .. }

// A misspelled key would otherwise drop the dependencies, and the package would be blamed for them.
expect parse(`{"name": "a", "depends": ["b"]}`) fails json.Error { .. }

test "a cycle is named, without the packages that only lead to it" {
  expect parse(
    `{"name": "app", "dependencies": ["a"]},`
      + `{"name": "a", "dependencies": ["b"]}, {"name": "b", "dependencies": ["a"]}`
  ) fails Problem.cycle(["a", "b", "a"])
}

test "a name can't leave its folder, pass for an option or break the report" {
  name = each("", "..", "a/b", "-rf", "+x", "a b", "a,b", "a\nb", "a\u{1b}[0m", "x".repeat(256))
  expect parse("\{\"name\": {json.quote(name)}}") fails Problem.bad_name(name)
}

test "a list is refused for a cycle, or else keeps every package and dependency" (
  edges: List<(Few, Few)>,
) {
  var entries = List<Entry>.filled_by(few, i => Entry { name: "p{i}" })
  for (from, to) in edges { entries[from].dependencies.push_unique("p{to}") }

  collection = Collection.parse(json.encode(Listing { packages: entries })) catch e {
    Problem(:cycle(names)) = e else panic("only a cycle can be wrong with this list")
    for i in 1..names.size {
      expect entries.any(entry => entry.name == names[i - 1] and entry.dependencies.has(names[i]))
    }

    return
  }

  expect collection.packages.map(package => package.name).sorted() == entries.map(e => e.name)
  for id, package in collection.packages {
    dependencies = package.dependencies.map(dependency => collection.packages[dependency].name)
    expect entries.has(Entry { name: package.name, dependencies })
    expect package.dependencies.all(dependency => dependency < id)
  }
}
