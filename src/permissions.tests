// These tests check who may open the files that a command makes.
import file_details
import io
import server/scenarios { main_host }
import ./helpers { vdisk }
import ./main

fn in_lab(umask: Int, scene: fn()) {
  scenarios.run(main.main, autostart: false, () => {
    main_host().edit_disk(disk => { disk.default_umask = umask })
    _ = vdisk("init --size 1M --cluster 1s")
    _ = vdisk("create vm")
    _ = vdisk("write vm", "secret")
    _ = vdisk("snapshot vm cp")
    scene()
  })
}

fn chmod(name: Str, mode: Int) {
  main_host().run_function(() => file_details.chmod("lab/{name}", mode))
}

fn modes() -> Map<Text, Int> {
  main_host().run_function(() => Map.of(io.list_names("lab"), name => {
    (name, file_details.metadata("lab/{name}", follow: false)?.mode else panic("it was listed"))
  }))
}

test "private files stay private" with scenarios {
  in_lab(0o022, () => {
    for name in modes().keys() { chmod(name, 0o600) }
    _ = vdisk("write vm --at 100", "x")
    expect modes()
      == Map.of_pairs([("catalog", 0o600), ("0.clusters", 0o600), ("1.clusters", 0o600)])
  })
}
