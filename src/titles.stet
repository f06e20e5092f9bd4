// Which titles a topic may be given.
