.buttons { margin-top: .6rem; --gap: .5rem }
