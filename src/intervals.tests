expect runs([]).is_empty()
expect runs([false, false]).is_empty()
expect runs([true, true, false, true]).map(run => (run.start, run.end)) == [(0, 2), (3, 4)]
