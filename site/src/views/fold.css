summary small { margin-inline-start: 0.5rem; line-height: 1 }
