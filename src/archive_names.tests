test "any name can be judged" (name: Text) { _ = is_run_name(name) }
