label { scroll-margin-block: 1rem }
