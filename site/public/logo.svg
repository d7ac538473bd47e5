<svg xmlns="http://www.w3.org/2000/svg" viewBox="0 0 16 16" shape-rendering="crispEdges">
<path fill="#6545e8" d="M1 6h9v9h-9z"/>
<path fill="#fff" d="M4 9h3v3h-3z"/>
<path fill="#ef4b57" d="M10 1h5v5h-5z"/>
<path fill="#ff9538" d="M12 12h3v3h-3z"/>
</svg>
