.actions { --gap: 0.4rem; justify-content: center; padding-top: 0.6rem }
