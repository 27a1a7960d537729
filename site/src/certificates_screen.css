.below { display: block }
