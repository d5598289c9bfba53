
789938312 8535 15 2 5150
