import server/scenarios { read_file_bytes, run_command }

test "the demo writes a WAV file, and says when each word starts" with scenarios {
  scenarios.run(main, autostart: false, () => {
    outcome = run_command("code.wav --speed 150")
    expect outcome.exit_code == 0
    expect outcome.stdout.starts_with("def at [0] ms\nsend_mail at [187, 422] ms\n  for at [645]")
    file = read_file_bytes("code.wav") else panic("no file was written")
    expect file.starts_with("RIFF") and file.le32(4) == u32(file.size - 8)
    expect file.le32(24) == 22_050 and file.le32(40) == u32(file.size - 44)
  })
}
