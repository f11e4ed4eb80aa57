input { width: 100%; min-width: 0 }
summary small { margin-inline-start: 0.5rem; line-height: 1 }
