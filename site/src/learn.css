.pad { --pad-columns: 4 }
