div { position: fixed; z-index: 2; width: 5rem; height: 5rem; translate: -50% -50%; touch-action: none }
